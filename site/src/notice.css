/* It sticks, since the list of courts opens scrolled to the one that's being played. */
.losses { position: sticky; top: 0; z-index: 1; display: grid; gap: 0.25rem; width: 100%; margin: 0 }

.loss {
  margin: 0;
  padding: 0.35rem 0.75rem;
  border-radius: 0.6rem;
  background: #fbe2c4;
  color: #74291b;
  font-size: 0.9rem;
  line-height: 1.25;
  text-align: center;
}
