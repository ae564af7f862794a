.name { font-weight: 600; text-decoration: none }
.name:hover { text-decoration: underline }
strong { font-size: clamp(1rem, 2vw, 1.2rem); white-space: nowrap }
:is(ul, p) + h2 { margin-block-start: 1rem }
li small { white-space: normal }
.only-look-right li { --dial-size: clamp(3.5rem, 12vw, 5.5rem); align-items: center }
.to-regulate li { display: grid; grid-template-columns: 2fr 3fr 9rem; align-items: center }
.to-regulate strong { text-align: end }

@media (max-width: 40rem) {
  .to-regulate li { grid-template-columns: 1fr auto; row-gap: .25rem }
  .to-regulate .advice { grid-column: 1 / -1; order: 1 }
}
