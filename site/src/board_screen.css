.name { font-weight: 600; text-decoration: none }
.name:hover { text-decoration: underline }
strong { font-size: 1.1rem; white-space: nowrap }
:is(ul, p) + h2 { margin-block-start: 1rem }
