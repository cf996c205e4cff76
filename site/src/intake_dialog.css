.chooser {
  display: flex;
  flex-wrap: wrap;
  align-items: center;
  justify-content: space-between;
  gap: .5rem 1rem;
  padding: .6rem 1rem;
  border: 1px dashed var(--ignored);
  border-radius: var(--radius);
}
.chooser.dropping { border-color: var(--primary-text) }
main > .chooser { margin-bottom: 1.5rem }

.intake { width: 48rem }
.pair { display: grid; grid-template-columns: repeat(auto-fit, minmax(13rem, 1fr)); gap: 1rem }

section { display: grid; grid-template-columns: minmax(0, 1fr); gap: .4rem; margin: 0; padding: 0; border: 0 }
h3, p, ul, li { margin: 0 }
p, li { max-width: none; overflow-wrap: anywhere }
h3 { font-size: 1rem }
.refused h3 { color: var(--failed) }
.never-run li { font-family: var(--font-code) }
.strangers ul { max-height: 16rem; padding: 0; overflow-y: auto; list-style: none }
.strangers li { padding: .25rem }
