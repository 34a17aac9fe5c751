@import "stet/look";
@import "./styles/page.css";
@import "./styles/timeline.css";
@import "./styles/kitchen_lanes.css";
@import "./styles/step_bar.css";
@import "./styles/problems.css";
@import "./styles/stove.css";
@import "./styles/timed_list.css";
@import "./styles/dialogs.css";

@palette { color: #2f6146; gray: warm }
