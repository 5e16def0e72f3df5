@import "stet/look";

@palette { color: #a8481f; gray: warm }

/* The page is light at a well that's reached by day, and dark at one that's reached by night. */
:root {
  --font-heading: "Iowan Old Style", "Palatino Linotype", Palatino, Georgia, "Liberation Serif", serif;
  --radius: 10px;
  --background: light-dark(#f8ecd4, #14152b);
  --secondary: light-dark(#faeed4, #272949);
  --accent: light-dark(#f8e9c9, #2b2d50);
  --popover: light-dark(#fffaee, #20223f);
  --muted-foreground: light-dark(#63523d, #bcbad6);
  --primary-text: light-dark(#8f3a15, #f5ab88);
  --input: light-dark(#857052, #8a89b0);
  --paper: light-dark(#fffaee, #20223f);
  --rule: light-dark(#e2cda4, #3b3e66);
  --gold: light-dark(#b97a08, #f5c85c);
  --water: #45b4e6;

  /* This keeps a focused control out from under the message. */
  scroll-padding-top: 4rem;
}

.page {
  display: grid;
  grid-template-columns: minmax(0, 1fr);
  gap: 0.7rem;
  max-width: 80rem;
  margin: 0 auto;
  padding: 0.8rem clamp(0.6rem, 2vw, 1.5rem) 1rem;
}

h2, h3 { font-family: var(--font-heading) }

/* Each jar has a glaze for its picture, and an ink in which its name can be read on the page. */
.amber { --glaze: #e39a2d; --ink: light-dark(#935a00, #f3b85a) }
.blue { --glaze: light-dark(#3573b9, #4088d6); --ink: light-dark(#235fa6, #8fbdf5) }
.coral { --glaze: #dc6553; --ink: light-dark(#b63d2b, #ff9d8c) }
.damson { --glaze: light-dark(#84559f, #9a66b8); --ink: light-dark(#764393, #d0a7ec) }

button:not(.plain, .ghost, .primary, .danger, [role="tab"]) { box-shadow: inset 0 0 0 1px var(--rule) }
