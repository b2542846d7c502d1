/* Each box has to be nearer to its own name than to the one before it. */
.row { gap: 0.5rem 1.4rem }
.row label { gap: 0.4rem }
