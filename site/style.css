@import "stet/look";
@import "./styles/page.css";
@import "./styles/timeline.css";

@palette { color: #2f6146; gray: warm }
