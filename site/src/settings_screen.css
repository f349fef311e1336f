form, section { max-width: 52rem }
label :global(input) { width: 100% }
