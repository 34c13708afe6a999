/* It covers the page while a list is open, and for a moment after. */
.list-shield { position: fixed; inset: 0; z-index: 10; visibility: hidden; transition: visibility 0s 0.4s }
:global(.page:has(select:open)) > .list-shield { visibility: visible; transition-delay: 0s }
