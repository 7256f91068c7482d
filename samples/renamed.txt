Tetrapoda
|--Frog
`--Amniota
   |--+--Human
   |  `--Platypus
   `--Reptilia
      |--Turtle
      `--+--+--Lizard
         |  `--Tuatara
         `--+--Crocodile
            `--Rock dove
