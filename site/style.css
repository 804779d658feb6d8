@import "stet/look";
@import "./styles/page.css";
@import "./styles/artwork.css";
@import "./styles/world.css";
@import "./styles/quest.css";
@import "./styles/notebook.css";
@import "./styles/chooser.css";
@import "./styles/small-screens.css";
@import "./styles/sideways.css";

@palette { color: #b4432f; gray: warm }
