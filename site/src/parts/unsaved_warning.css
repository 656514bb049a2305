.unsaved {
  display: flex;
  flex-wrap: wrap;
  align-items: center;
  justify-content: space-between;
  gap: 0.5rem 1rem;
}

p { flex: 1 1 20rem; margin: 0 }

@media print {
  .unsaved { display: none }
}
