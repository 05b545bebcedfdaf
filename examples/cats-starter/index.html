<link rel="stylesheet" href="css/style.css">
<h1>Cats</h1>
