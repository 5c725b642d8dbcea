@import "stet/look";

@palette { color: #1347d6; gray: warm; buttons: ink }

/* Today is always gray and the proposal always blue. Everything else is ink on paper. */
:root {
  --today: #8f8b84;
  --today-text: #6b675f;
  --proposal: #1347d6;
  --paper: #fcfaf6;
  --ink: #1c1b19;
  --rule: #dfdad0;
  --panel: #f3efe7;
  --serif: Charter, "Iowan Old Style", Georgia, "Liberation Serif", serif;

  --background: var(--paper);
  --font-sans: "Helvetica Neue", Arial, "Liberation Sans", sans-serif;
  --font-heading: var(--serif);
  --radius: 3px;
}

/* A mark takes its color from --plan, so one rule draws it for both plans. */
.today { --plan: var(--today); --plan-text: var(--today-text) }
.proposal { --plan: var(--proposal); --plan-text: var(--proposal) }
