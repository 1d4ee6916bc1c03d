@import "stet/look";
@import "./looms.css";
@import "./lobby.css";
@import "./round.css";
@import "./calling.css";
@import "./rugs.css";
@import "./commissions.css";
@import "./people.css";
@import "./host_requests.css";
@import "./sign_in.css";
@import "./welcome.css";
@import "./parts.css";
@import "./high_contrast.css";

/* Madder, the red of old carpets. The build works out the page's other colors from it. */
@palette { color: #a8322d; gray: warm }

:root { --font-heading: "Iowan Old Style", "Palatino Linotype", Palatino, Georgia, "Liberation Serif", serif }
