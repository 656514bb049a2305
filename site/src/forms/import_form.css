.summary, .settled { margin: 0 }
