.held label { padding-block: .2rem; overflow-wrap: anywhere }
