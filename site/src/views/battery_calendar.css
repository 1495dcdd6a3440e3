.routine > .ghost { margin-inline-start: auto; }
.routine > .hint { text-align: end; }

@media print {
  .routine { display: none; }
}
