.leave { min-height: 2.75rem; margin-top: auto }
