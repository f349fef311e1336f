small { display: block; overflow-wrap: anywhere; white-space: normal }
.badge { max-width: 100%; white-space: normal }
li { flex-wrap: wrap }
li > .actions { flex: none }

/* A phone has no room for two buttons beside a trip. */
@media (width < 40rem) {
  li > .actions { flex-basis: 100% }
}

.choices {
  display: grid;
  grid-template-columns: repeat(auto-fill, minmax(8rem, 1fr));
  gap: 0.6rem;
  max-height: 45dvh;
  padding: 0.25rem;
  overflow-y: auto;
}
