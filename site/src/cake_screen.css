.showcase { overflow-wrap: anywhere }

/* The cake stays in view while its inscription is typed. */
@media (width > 48rem) {
  .showcase { position: sticky; top: 5rem }
}
