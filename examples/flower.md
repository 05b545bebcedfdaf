# Draw a flower

Open starter.py, and let's begin!

## Draw a square

Teach your turtle what a square is.

```diff python
 pen = turtle.Turtle()
+size = 80
+
+def square():
+    for side in range(4):
+        pen.forward(size)
+        pen.left(90)
+
+square()
```

Run it. Where does the turtle end up?

## Turn it into a flower

Pick a color, and draw twelve squares in a ring.

```diff python
 size = 80
+pen.color("purple")
...
-square()
+for petal in range(12):
+    square()
+    pen.left(30)
```

## Make it grow

Make each petal bigger than the last.

```diff python
     square()
+    size = size + 5
     pen.left(30)
```
