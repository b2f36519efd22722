.stack { --gap: .6rem }
h2 { outline: 0 }
ol { margin: 0; line-height: 1.3 }
li { margin-bottom: .35rem }
