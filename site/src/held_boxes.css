.held label { padding-block: .2rem }
