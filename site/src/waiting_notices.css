ul:empty { display: none }
li { display: grid; grid-template-columns: minmax(0, 1fr); gap: 0.6rem }
li p { margin: 0 0 0.2rem; overflow-wrap: anywhere }
small { display: block }
