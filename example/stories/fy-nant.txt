Mae fy nant yn brifo. Dw i'n mynd at y deintydd wrth y nant.
