@import "stet/look";

@palette { color: #27508f; gray: warm }

/* The page is a lab notebook: ink on warm paper. Each view's own styles are beside it in src/. */
:root {
  --background: light-dark(#faf7f0, #171614);
  --font-heading: "Iowan Old Style", Charter, Georgia, "Liberation Serif", serif;
  --font-code: ui-monospace, Menlo, Consolas, "Liberation Mono", monospace;
  --font-size: 15px;
  --radius: 8px;

  --failed: light-dark(#c23b2a, #f58a78);
  --passed: light-dark(#257548, #6fcf97);
  --fixing: var(--primary-text);
  --ignored: light-dark(#aaa395, #77726a);
}

.stage-suspect { --stage: light-dark(#8f5c00, #ecb95a) }
.stage-relapsed { --stage: var(--failed) }
.stage-on_trial { --stage: var(--fixing) }
.stage-probably_fixed { --stage: var(--passed) }

[class*="role-"] { --role: var(--ignored) }
.role-failure { --role: var(--failed) }
.role-evidence { --role: var(--passed) }
.role-fix { --role: var(--fixing) }

h1 { font-size: clamp(1.7rem, 4vw, 2.4rem) }
h2 { font-family: var(--font-heading); font-size: 1.4rem }
.brand { font-family: var(--font-heading); font-size: 1.2rem }
.test-name { font-family: var(--font-code); overflow-wrap: anywhere }

.sheet {
  border: 1px solid var(--border);
  border-radius: var(--radius);
  background: var(--card);
  box-shadow: 0 1px 2px #0000000d;
}

progress { width: 100%; margin: 0 }
progress::-webkit-progress-value { background: var(--stage) }
progress::-moz-progress-bar { background: var(--stage) }

/* A dialog that's opened from the top bar would inherit its single line. */
dialog { white-space: normal }
