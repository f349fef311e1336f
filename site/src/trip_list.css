small { display: block; overflow-wrap: anywhere; white-space: normal }

.choices {
  display: grid;
  grid-template-columns: repeat(auto-fill, minmax(8rem, 1fr));
  gap: 0.6rem;
  max-height: 45dvh;
  padding: 0.25rem;
  overflow-y: auto;
}
