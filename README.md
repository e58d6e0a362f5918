# Proof of Identity Checklist

Decides whether a customer's documents together establish name, birth date and address.
