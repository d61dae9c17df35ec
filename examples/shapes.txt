# Three unrelated types, each of which shares one field with each of the others.
record Point  { x: 8, color: 8 }
record Label  { color: 8, text: 8 }
record Cursor { x: 8, text: 8, blink: 1 }

function move  { x }     from { Point, Cursor } calls 1000
function paint { color } from { Point, Label } calls 100
function show  { text }  from { Label, Cursor }
