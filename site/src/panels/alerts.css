.alert { margin: 0.25rem 0 0 }
