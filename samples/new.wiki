== Cats ==
{{clade|Lion|Tiger|Lynx}}
== Apes ==
<pre>
--+--Pongo
  |--Gorilla
  `--+--Pan
     `--Homo
</pre>
