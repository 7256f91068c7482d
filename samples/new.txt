            ┌─ Pigeon
         ┌──┤
      ┌──┤  └─ Crocodile
      │  └──── Turtle
   ┌──┤  ┌──── Tuatara
   │  └──┤  ┌─ Snake
┌──┤     └──┴─ Lizard
│  │  ┌─────── Platypus
┤  └──┴─────── Human
└───────────── Frog
