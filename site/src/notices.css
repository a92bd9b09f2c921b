/* A phone may be scrolled far down when a line comes. */
.notices { position: sticky; top: 0.5rem; z-index: 1; }
p { margin: 0 0 0.75rem; }
