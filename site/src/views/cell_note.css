/* Its height is fixed, so that the grid doesn't move under the pointer when the sentence changes. */
.note { align-content: center; height: 2.5rem; margin: 0; overflow-y: auto; font-size: 0.85rem; line-height: 1.2rem }
b { margin-right: 0.3rem; color: var(--primary-text) }

@media (max-width: 64rem) {
  .note { height: 3.7rem }
}

@media (max-width: 50rem) {
  .note { height: 4.9rem }
  b { display: block }
}

@media (max-width: 32rem) {
  .note { height: 7.3rem }
}
