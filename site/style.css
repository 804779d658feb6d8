@import "stet/look";
@import "./styles/artwork.css";

@palette { color: #b4432f; gray: warm }

:root {
  --ink: #241a2e;
}
