== Apes ==
{{clade
|1={{clade|''[[Homo]]''|''Pan''}}
|2=''Gorilla''<ref>Smith</ref>
|3=''Pongo'' }}
