.desk { display: grid; grid-template-columns: repeat(auto-fill, minmax(min(100%, 22rem), 1fr)); gap: 1rem; padding: 0; list-style: none }
.desk a { display: grid; gap: .25rem; height: 100%; text-decoration: none }
.desk a:hover { border-color: var(--primary) }
.desk strong { font-size: 1.1rem; color: var(--primary-text) }
