.hero {
  display: grid;
  justify-items: center;
  overflow: clip;
  padding-top: clamp(2rem, 5vw, 3.5rem);
  text-align: center;
  background: linear-gradient(light-dark(#c8e4f0, #101a30), light-dark(#f4f4dc, #26384f));
}

/* The sun and the clouds reach up behind the words. */
.hero > * { position: relative; z-index: 1 }

h1 { margin: 0 1rem; font-size: clamp(2.2rem, 6vw, 4rem); line-height: 1.05 }
.hero > p { max-width: 34rem; margin: 0.8rem 1rem 1.2rem; font-size: 1.15rem }
.hero > .button { height: 3rem; padding-inline: 1.5rem; font-size: 1.1rem; font-weight: 700 }
.hero > .score { margin: 0.7rem 1rem 0; font-size: 0.95rem }

main { display: grid; gap: 2.5rem; max-width: 68rem; margin: 0 auto; padding: 2rem 1rem 4rem }
hgroup { display: flex; flex-wrap: wrap; gap: 0 1rem; align-items: baseline; margin-bottom: 0.9rem }
h2 { font-size: 1.6rem }
hgroup p { margin: 0; color: var(--muted-foreground) }

.how-to-play {
  display: grid;
  grid-template-columns: repeat(auto-fit, minmax(min(15rem, 100%), 1fr));
  gap: 1.2rem 2rem;
  margin: 0;
  padding: 0;
  list-style: none;
}

.how-to-play li { position: relative; margin: 0; padding-left: 2.9rem; counter-increment: step }
.how-to-play strong { display: block; font: 700 1.2rem/1.5 var(--font-heading) }

.how-to-play li::before {
  content: counter(step);
  position: absolute;
  left: 0;
  width: 2.1rem;
  border-radius: 50%;
  font: 700 1.15rem/2.1rem var(--font-heading);
  text-align: center;
  color: var(--primary-foreground);
  background: var(--primary);
}

.breeds {
  display: grid;
  grid-template-columns: repeat(4, 1fr);
  gap: 1rem;
  margin: 0;
  padding: 0;
  list-style: none;
}

.breeds li { display: grid; margin: 0 }

.breed {
  position: relative;
  display: flex;
  flex-direction: column;
  overflow: hidden;
  border: 1px solid var(--border);
  border-radius: 14px;
  color: inherit;
  background: var(--card);
  text-decoration: none;
  transition: translate 150ms, box-shadow 150ms;
}

.breed:hover { translate: 0 -3px; box-shadow: 0 8px 18px -10px #0007 }

.picture {
  padding: 0.7rem calc(50% - 3.6rem) 0.3rem;
  background:
    radial-gradient(90% 55% at 50% 108%, var(--grass) 99%, transparent),
    light-dark(#e2f0ee, #3b5169);
}

.breed h3 { margin: 0.7rem 0.9rem 0.15rem; font-size: 1.15rem }
.breed p { margin: 0 0.9rem 0.9rem; font-size: 0.9rem; line-height: 1.4; color: var(--muted-foreground) }
.breed .known { color: var(--theory) }
.ribbons { position: absolute; top: 0.4rem; left: 0.4rem; display: grid; gap: 0.15rem; font-size: 0.95rem }

@media (width < 46rem) {
  .breeds { grid-template-columns: 1fr 1fr; gap: 0.7rem }
}

/* With large text on a phone (style.css), the cards take one column, and the button may grow. */
@media (width < 21rem) {
  .breeds { grid-template-columns: 1fr }
  .hero > .button { height: auto; margin-inline: 1rem; padding: 0.6rem 1rem }
}
