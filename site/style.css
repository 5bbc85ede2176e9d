@import "stet/look";
@import "./paints.css";

@palette { color: #c8462f; gray: warm }

:root {
  --ink: #37324a;
  --west-rain: #2f66ad;
  --east-rain: #7d45a8;
  --font-typed: "American Typewriter", "Courier Prime", "Courier New", "Liberation Mono", monospace;
}

main { display: grid; grid-template-columns: repeat(3, 1fr) }
