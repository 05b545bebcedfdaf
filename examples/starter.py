import turtle

pen = turtle.Turtle()

turtle.done()
