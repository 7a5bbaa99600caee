{"lessons": [
  {"file": "greetings.mp3", "seconds": 240, "worksheets": ["phrases.pdf"]},
  {"file": "numbers.mp3", "seconds": 360, "worksheets": ["phrases.pdf", "prices.pdf"]}
]}
