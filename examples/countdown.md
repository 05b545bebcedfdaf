# Countdown

## Count backwards

```diff python
+for number in range(3, 0, -1):
+    print(number)
```

## Teacher: what to ask

Ask the class why 0 isn't printed.

## Lift off

```diff python
     print(number)
+print("Lift off!")
```

Can you count down from 10?

## Teacher: answer

```diff python
-for number in range(3, 0, -1):
+for number in range(10, 0, -1):
```
