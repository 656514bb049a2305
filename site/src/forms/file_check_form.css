.summary, .settled { margin: 0 }

/* Its list of rows shrinks first, and then it scrolls. The padding leaves room for a focus ring. */
.file-check {
  display: flex;
  flex-direction: column;
  gap: inherit;
  min-height: 5rem;
  margin: -3px;
  padding: 3px;
  overflow-y: auto;
}
