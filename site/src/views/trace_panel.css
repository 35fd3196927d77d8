header { display: flex; align-items: center; justify-content: space-between; gap: 1rem; }
h3 { margin: 0.6rem 0; font-size: 1.05rem; }
h4 { margin: 0 0 0.4rem; font-size: 0.8rem; font-weight: 600; color: var(--muted-foreground); }
.part { font: 0.87rem var(--font-code); }
.story { display: grid; grid-template-columns: repeat(auto-fit, minmax(17rem, 1fr)); gap: 1rem 2rem; }
.parts { margin: 0 0 0.6rem; line-height: 1.8; }

blockquote {
  margin: 0 0 0.5rem;
  padding: 0 0 0 0.7rem;
  font: 1.02rem/1.6 var(--font-letter);
  color: var(--foreground);
}

blockquote small { margin-right: 0.4rem; font: 600 0.72rem var(--font-sans); color: var(--muted-foreground); }
.rules { display: grid; grid-template-columns: max-content 1fr; gap: 0.3rem 0.8rem; margin: 0; font-size: 0.87rem; }
dt { margin: 0; font-weight: 600; color: var(--foreground); }
dd { margin: 0; color: var(--muted-foreground); }
.assumption { margin-bottom: 0.5rem; padding-left: 0.7rem; border-left: 2px dashed var(--assumed); }
.assumption p { margin: 0; }
.shortfall { margin: 0 0 0.6rem; }
