form { max-width: 52rem }
label :global(input) { width: 100% }
