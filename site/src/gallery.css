ul {
  display: grid;
  grid-template-columns: repeat(auto-fill, minmax(4.6rem, 1fr));
  gap: 0.6rem 0.5rem;
  max-height: max(18rem, 100dvh - 26rem);
  margin: -4px;
  padding: 4px;
  overflow-y: auto;
  list-style: none;
}

li { min-width: 0; margin: 0; }
li button { position: relative; display: block; width: 100%; padding: 0; background: none; }
canvas { display: block; width: 100%; height: auto; border-radius: 0.6rem; }
li button:hover canvas { filter: brightness(1.3); }
[aria-current="true"] canvas { box-shadow: 0 0 0 3px #f0ad2c; }

.title { display: block; margin-top: 0.2rem; overflow: hidden; font-size: 0.8rem; text-align: center; text-overflow: ellipsis; white-space: nowrap; }

.flag { position: absolute; top: 0.2rem; right: 0.2rem; padding: 0 0.35rem; border-radius: 0.4rem; background: #ffcd66; color: #051a2c; font-size: 0.68rem; font-weight: 600; }
.flag.poor { background: #ff9b93; }
