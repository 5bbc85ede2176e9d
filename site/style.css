@import "stet/look";
@import "./paints.css";

@palette { color: #c8462f; gray: warm }

:root { --ink: #37324a }

.sheet { display: grid; grid-template-columns: repeat(10, 1fr); list-style: none; background: #cfe2a5 }
