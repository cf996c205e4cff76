h1 { margin: .4rem 0 0; font-size: clamp(1.2rem, 3vw, 1.7rem) }
.back { display: inline-flex; align-items: center; gap: .3rem; text-decoration: none }
header { align-items: end; justify-content: space-between; gap: .75rem }
.curves { display: grid; grid-template-columns: repeat(auto-fit, minmax(min(22rem, 100%), 1fr)); gap: 1rem }
.concentration { overflow-wrap: anywhere }
