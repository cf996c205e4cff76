h2, p, ul { margin: 0 }
h3 { margin: .5rem 0 0 }
li + li { margin-top: .4rem }
