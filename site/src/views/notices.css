p { margin: 0 }
.sample { font-size: 0.85rem }
.unreadable { display: grid; gap: 0.5rem }
.unsaved { position: sticky; top: 0; z-index: 10; box-shadow: 0 2px 8px #0003 }

/* Whatever takes the focus is scrolled clear of the warning. */
:global(:is(html, dialog):has(.unsaved)) { scroll-padding-top: 10rem }
