// Keeps the page from hearing a click that closes a <select>'s list.

// The list is the browser's own, and has gone before any listener hears that click, or the rest of
// a double click in the list. So this unseen sheet takes them.
pub view ListShield() { <div class="list-shield"></div> }
