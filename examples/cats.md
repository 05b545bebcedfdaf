# A page about cats

Open the folder cats-starter, and let's begin!

## Write a fact

```diff html file=index.html
 <h1>Cats</h1>
+<p>A cat sleeps for most of the day.</p>
```

## Add some color

Make a folder called css, and a file in it called style.css.

```diff css file=css/style.css
+h1 {
+  color: orange;
+}
```
