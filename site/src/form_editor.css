/* Each button has to be nearer to its own label than to the one before. */
fieldset > .row { column-gap: 1.5rem }
legend { font-weight: 600 }
