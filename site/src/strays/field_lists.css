/* Keeps the page from hearing a click that closes a <select>'s list, and the rest of a double click
   in it. The list is the browser's own, and has gone before any listener hears those. So this unseen
   sheet takes them, since it stays for a moment after the list has gone.

   It's .page's own ::after, since an element behind :has() makes the browser restyle far more. */
.page::after { content: ""; position: fixed; inset: 0; z-index: 10; visibility: hidden; transition: visibility 0s 0.4s }
.page:has(select:open)::after { visibility: visible; transition-delay: 0s }
