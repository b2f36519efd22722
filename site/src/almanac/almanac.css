.almanac {
  max-width: 66rem;
  margin: 1.2rem auto 3rem;
  padding: clamp(1.3rem, 4vw, 3rem);
  outline: 3px double var(--red);
  outline-offset: -.7rem;
  background: var(--paper);
  color: var(--ink);
  box-shadow: var(--lifted);
}

.almanac :global(.unsaved) { margin-bottom: 1rem; padding-block: .5rem }

.title-page { display: grid; grid-template-columns: repeat(auto-fit, minmax(min(19rem, 100%), 1fr)); align-items: center; gap: 1.5rem; outline: 0; text-align: center; scroll-margin-top: 12rem }
.imprint { color: var(--faded-ink); font-size: .85rem; letter-spacing: .16em; text-transform: uppercase }
h2 { margin: .4rem 0 1rem; color: var(--red); font-size: clamp(2.2rem, 6vw, 3.4rem); line-height: 1 }
.score { display: inline-block; padding: .3rem 1rem; border-block: 3px double var(--ink); font-size: 1.35rem; font-weight: bold }
.verdict { margin-top: 1rem; font-size: 1.2rem; font-style: italic; line-height: 1.35 }

.chapter { margin-top: 2.4rem }
h3 { display: flex; align-items: center; gap: 1rem; margin-bottom: .8rem; color: var(--red); font-size: 1.8rem }
h3::before, h3::after { content: ""; flex: 1; border-top: 3px double var(--rule) }
.opening { max-width: 46rem; margin: 1rem auto 1.4rem; font-size: 1.15rem; font-style: italic; line-height: 1.4; text-align: center }

.months { display: grid; grid-template-columns: repeat(auto-fit, minmax(min(16rem, 100%), 1fr)); gap: 1.6rem }
.month { --tone: var(--green) }
.month.failed { --tone: var(--red) }
.month header { display: flex; align-items: center; gap: .7rem; min-height: 4.4rem }
.month :global(.emblem) { flex: none; width: 4.4rem }
h4 { font-size: 1.35rem }
.failed h4 { color: var(--red) }
.story { min-height: 4.1rem; margin-top: .4rem; line-height: 1.35 }

figure { margin: .5rem 0 0; padding: .5rem .6rem; border-radius: 4px; background: #f4e9cd }
figcaption { margin: 0 0 .3rem; color: inherit; font-size: .92rem; line-height: 1.25 }
figcaption b { color: var(--tone) }

.almanac :global(section.register) { padding: 0; box-shadow: none }
footer { display: flex; flex-wrap: wrap; justify-content: center; gap: .6rem; margin-top: 2rem }
