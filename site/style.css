@import "stet/look";
@import "./page.css";
@import "./layouts.css";

@palette { color: #f2b84b; gray: warm }
