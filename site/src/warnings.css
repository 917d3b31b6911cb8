.warnings > p { margin-top: 0.25rem }
