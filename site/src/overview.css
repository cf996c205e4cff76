.alert { max-width: none; margin-bottom: 1.75rem }
.alert:not(.danger) { background: var(--warning-soft) }
