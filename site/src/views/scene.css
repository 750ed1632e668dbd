.scene { position: relative; overflow: hidden; background: var(--night) }

.stage {
  position: relative;
  display: grid;
  grid-template-columns: minmax(0, 800px) minmax(290px, 1fr);
  gap: 20px;
  box-sizing: border-box;
  max-width: var(--page-width);
  margin: 0 auto;
  padding: 0 var(--gutter);
}

.street { position: relative; align-self: end }
