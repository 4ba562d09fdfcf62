label { margin-bottom: -0.6rem; padding-block: 0.75rem 0.6rem; cursor: pointer }
