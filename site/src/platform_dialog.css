.renaming { width: 44rem }
.pair { display: grid; grid-template-columns: repeat(auto-fit, minmax(13rem, 1fr)); gap: 1rem }

section { display: grid; grid-template-columns: minmax(0, 1fr); gap: .4rem; margin: 0; padding: 0; border: 0 }
h3 { margin: 0; font-size: 1rem }
p { max-width: none; margin: 0; overflow-wrap: anywhere }
small, .whole { display: block; white-space: normal }
