@import "stet/look";
@import "./styles/trials.css";
@import "./styles/shared.css";
@import "./styles/plots.css";
@import "./styles/sheet.css";
@import "./styles/review.css";
@import "./styles/results.css";
@import "./styles/people.css";
@import "./styles/sign_in.css";

@palette { color: #3d7a2a; gray: warm }

:root {
  --font-heading: "Iowan Old Style", "Palatino Linotype", Palatino, Charter, Georgia, serif;
}
