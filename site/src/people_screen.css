li { column-gap: 0.75rem }
