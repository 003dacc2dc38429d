.lessons { display: grid; grid-template-columns: repeat(auto-fit, minmax(13rem, 1fr)); gap: 0.5rem 1.5rem }
figure { margin: 0 }
svg { display: block; width: 100%; max-height: 10rem }
rect { fill: #e2c99b }
figcaption { color: inherit; font-size: 0.95rem }
h3 { margin: 0 0 0.15rem; font: 1.3rem var(--font-heading) }
p { margin: 1rem 0; padding: 1rem 0; border-block: var(--paper-line) }
.keys { display: block; margin: 0; columns: 12rem; column-gap: 2.5rem }
.making { margin-top: 1rem; padding-top: 1rem; border-top: var(--paper-line) }
ol { margin: 0.25rem 0 1rem; padding: 0; list-style: none; font-size: 0.95rem }
li { margin: 0 }
