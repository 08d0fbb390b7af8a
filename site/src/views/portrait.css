.portrait {
  flex: none;
  width: var(--portrait-size, 1.75rem);
  height: var(--portrait-size, 1.75rem);
  border-radius: 50%;
  background: #1c5c6b;
  stroke-linecap: round;
}
