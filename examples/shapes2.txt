# shapes.txt after it has grown. Label has gained an x, and Pixel is new.
record Point  { x: 8, color: 8 }
record Label  { color: 8, text: 8, x: 8 }
record Cursor { x: 8, text: 8, blink: 1 }
record Pixel  { x: 8, color: 8 }

function move  { x }     from { Point, Cursor, Label, Pixel } calls 1000
function paint { color } from { Point, Label, Pixel } calls 100
function show  { text }  from { Label, Cursor }
